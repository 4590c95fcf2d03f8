import ./screens/home { Home }

view Page() {
  <div class="page">
    <header class="masthead">
      <span class="wordmark"><img src="/icon.svg" alt=""/>"Bib Numbers at a Glance"</span>
    </header>
    <main><Home/></main>
  </div>
}
