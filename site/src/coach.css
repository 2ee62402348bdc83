/* Its height is fixed, so that new advice never shifts the desk under the pointer. */
.coach {
  display: flex;
  align-items: center;
  gap: 12px;
  height: 3.25rem;
  padding-inline: 14px;
  color: #f6e4bb;
}

p {
  flex: 1;
  margin: 0;
  font-size: clamp(0.8rem, 1.4vw, 1.08rem);
  line-height: 1.2;
}

label {
  flex: none;
  gap: 2px;
  width: 5.4rem;
  color: inherit;
  font-size: 0.8rem;
  font-weight: 400;
  text-align: center;
  white-space: nowrap;
}

progress {
  width: 100%;
  height: 5px;
  background: rgb(255 255 255 / 0.16);
}

progress::-webkit-progress-value {
  background: var(--brass);
}

progress::-moz-progress-bar {
  background: var(--brass);
}
