view Page() {
  <main class="flow narrow">
    <h1>"The Left-Handed Snail"</h1>
  </main>
}
