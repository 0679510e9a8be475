import ./bench
import ./views/section { CrossSection }

view Page() {
  <div class="console dark">
    <header class="top-bar"><h1>"Book Cradle Cutter"</h1></header>
    <main>
      if bench.design is some(design) {
        <section class="panel" aria-label="Cross-section">
          <div class="stage">
            <CrossSection
              plan={design.plan}
              turn={design.plan.turns[bench.turn]}
              card={bench.exhibit.card}
            />
          </div>
        </section>
      }
    </main>
  </div>
}
