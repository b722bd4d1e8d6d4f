view Page() {
  <main class="flow">
    <h1>"A Lawn of Eels"</h1>
  </main>
}
