import ./state/analysis
import ./views/stage { Stage }
import ./views/verdict { Verdict }

view Page() {
  <div class="studio dark">
    <header class="top">
      <h1><img src="/icon.svg" alt=""/>"Palette Fitter"</h1>
      <p class="tagline">"Paint freely. See what an old console could show."</p>
    </header>
    <main class="workbench"><Stage/></main>
    <aside class="panel findings" aria-label="Findings">
      if analysis.latest is some(report) { <Verdict report={report}/> }
    </aside>
  </div>
}
