view Page() {
  <main><h1>"The Aunts Count Blushes"</h1></main>
}
