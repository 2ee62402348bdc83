import ./stage { Stage }

view Page() {
  <main class="office light">
    <div class="blotter"><Stage/></div>
  </main>
}
