{"number":99999,"rank":"inspector","scraps":[{"group":0,"pose":{"pivot":{"x":340,"y":450},"at":{"x":-109.48636389942034,"y":179.95936140859394},"turn":17,"side":"back"}},{"group":0,"pose":{"pivot":{"x":340,"y":450},"at":{"x":-109.48636389942034,"y":179.95936140859394},"turn":17,"side":"back"}},{"group":0,"pose":{"pivot":{"x":340,"y":450},"at":{"x":-109.48636389942034,"y":179.95936140859394},"turn":17,"side":"back"}},{"group":0,"pose":{"pivot":{"x":340,"y":450},"at":{"x":-109.48636389942034,"y":179.95936140859394},"turn":17,"side":"back"}},{"group":0,"pose":{"pivot":{"x":340,"y":450},"at":{"x":-109.48636389942034,"y":179.95936140859394},"turn":17,"side":"back"}},{"group":0,"pose":{"pivot":{"x":340,"y":450},"at":{"x":-109.48636389942034,"y":179.95936140859394},"turn":17,"side":"back"}},{"group":0,"pose":{"pivot":{"x":340,"y":450},"at":{"x":-109.48636389942034,"y":179.95936140859394},"turn":17,"side":"back"}},{"group":0,"pose":{"pivot":{"x":340,"y":450},"at":{"x":-109.48636389942034,"y":179.95936140859394},"turn":17,"side":"back"}},{"group":0,"pose":{"pivot":{"x":340,"y":450},"at":{"x":-109.48636389942034,"y":179.95936140859394},"turn":17,"side":"back"}},{"group":0,"pose":{"pivot":{"x":340,"y":450},"at":{"x":-109.48636389942034,"y":179.95936140859394},"turn":17,"side":"back"}},{"group":0,"pose":{"pivot":{"x":340,"y":450},"at":{"x":-109.48636389942034,"y":179.95936140859394},"turn":17,"side":"back"}},{"group":0,"pose":{"pivot":{"x":340,"y":450},"at":{"x":-109.48636389942034,"y":179.95936140859394},"turn":17,"side":"back"}},{"group":0,"pose":{"pivot":{"x":340,"y":450},"at":{"x":-109.48636389942034,"y":179.95936140859394},"turn":17,"side":"back"}},{"group":0,"pose":{"pivot":{"x":340,"y":450},"at":{"x":-109.48636389942034,"y":179.95936140859394},"turn":17,"side":"back"}},{"group":0,"pose":{"pivot":{"x":340,"y":450},"at":{"x":-109.48636389942034,"y":179.95936140859394},"turn":17,"side":"back"}},{"group":0,"pose":{"pivot":{"x":340,"y":450},"at":{"x":-109.48636389942034,"y":179.95936140859394},"turn":17,"side":"back"}},{"group":0,"pose":{"pivot":{"x":340,"y":450},"at":{"x":-109.48636389942034,"y":179.95936140859394},"turn":17,"side":"back"}},{"group":0,"pose":{"pivot":{"x":340,"y":450},"at":{"x":-109.48636389942034,"y":179.95936140859394},"turn":17,"side":"back"}},{"group":18,"pose":{"pivot":{"x":59.04760174200844,"y":590.7247731696498},"at":{"x":-52,"y":280},"turn":20,"side":"front"}},{"group":19,"pose":{"pivot":{"x":187.0385484484393,"y":582.553096646564},"at":{"x":520,"y":-160},"turn":18,"side":"front"}},{"group":20,"pose":{"pivot":{"x":77.5,"y":90},"at":{"x":182,"y":-440},"turn":9,"side":"front"}},{"group":21,"pose":{"pivot":{"x":157.39590741506902,"y":90},"at":{"x":702,"y":-280},"turn":18,"side":"back"}},{"group":22,"pose":{"pivot":{"x":255.32212771658232,"y":90},"at":{"x":364,"y":540},"turn":12,"side":"front"}},{"group":23,"pose":{"pivot":{"x":247.5,"y":90},"at":{"x":416,"y":-460},"turn":21,"side":"front"}},{"group":24,"pose":{"pivot":{"x":70.18987226121284,"y":90},"at":{"x":-728,"y":280},"turn":16,"side":"front"}},{"group":25,"pose":{"pivot":{"x":167.5,"y":90},"at":{"x":-702,"y":-540},"turn":13,"side":"front"}},{"group":26,"pose":{"pivot":{"x":77.5,"y":90},"at":{"x":-598,"y":120},"turn":21,"side":"front"}},{"group":27,"pose":{"pivot":{"x":138.6910697031786,"y":90},"at":{"x":0,"y":460},"turn":1,"side":"back"}},{"group":28,"pose":{"pivot":{"x":260.1303323113173,"y":90},"at":{"x":-390,"y":-540},"turn":0,"side":"front"}},{"group":29,"pose":{"pivot":{"x":70,"y":90},"at":{"x":-572,"y":-180},"turn":20,"side":"back"}},{"group":30,"pose":{"pivot":{"x":249.1834248929107,"y":90},"at":{"x":624,"y":160},"turn":9,"side":"back"}},{"group":31,"pose":{"pivot":{"x":141.69283430766984,"y":90},"at":{"x":-702,"y":-300},"turn":21,"side":"front"}},{"group":32,"pose":{"pivot":{"x":65.27842723485587,"y":90},"at":{"x":728,"y":340},"turn":6,"side":"back"}},{"group":33,"pose":{"pivot":{"x":167.83895776566072,"y":90},"at":{"x":624,"y":480},"turn":21,"side":"front"}},{"group":34,"pose":{"pivot":{"x":262.5,"y":90},"at":{"x":-52,"y":-560},"turn":20,"side":"back"}},{"group":35,"pose":{"pivot":{"x":260,"y":90},"at":{"x":-702,"y":-80},"turn":9,"side":"front"}},{"group":36,"pose":{"pivot":{"x":62.5,"y":90},"at":{"x":728,"y":-80},"turn":12,"side":"front"}},{"group":37,"pose":{"pivot":{"x":160.13416248556467,"y":90},"at":{"x":-754,"y":580},"turn":16,"side":"back"}}],"pile":[19,20,21,22,23,24,25,26,28,29,30,31,32,33,34,35,36,37,27,18,0],"notes":[{"arrival":{"table":1,"row":0,"column":0},"departure":{"table":1,"row":0,"column":0},"verdict":{"wrong_train":"arrival"}},{},{}],"failed_challenges":1,"hints_taken":18,"hinted_seam":41}
