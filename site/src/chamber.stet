// A drawing of the kiln, with a run's bundles stacked in it from the floor up.
import ../../src/board { ShownRun }
import ./labels

pub view Chamber(run: ShownRun) {
  live capacity = run.plan.capacity
  live width = 100.0 / F64(columns_for(@capacity))

  <figure class.hot={run.status is :drying} class.crowded={@capacity > 64}>
    <div class="roof"></div>
    <div class="walls">
      for lot in run.lots {
        for i in 0..lot.bundles key i {
          <div
            class="bundle wood-{lot.kind % 8}"
            style.width="{@width}%"
            data-tip="Lot {lot.number}: {lot.kind_name}"
          ></div>
        }
      }
      for i in run.load..@capacity key i { <div class="space" style.width="{@width}%"></div> }
    </div>
    <figcaption>"{run.load} of {labels.bundles(@capacity)}"</figcaption>
  </figure>
}

// Picks a squarish grid with the fewest cells left over, so that a full run looks full.
fn columns_for(capacity: Int) -> Int {
  side = F64(capacity).sqrt().ceil().to_int_clamped(1, 500)
  [side, side + 1, side + 2].min_by(columns => (-capacity).floor_mod(columns)) else side
}
