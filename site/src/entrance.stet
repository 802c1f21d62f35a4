// What a visitor sees beside the forms for signing in.
import icons { Icon }

// The picture has four spans, each as its top, its start and its end. They share 150 to 215.
const sample_spans: [(Int, Int, Int); 4] = [
  (14, 10, 215), (44, 150, 350), (74, 95, 300), (104, 40, 255),
]

pub view Entrance(children: view()) {
  <div class="entrance">
    <aside>
      <p class="name"><Icon name={icons.balloon}/>"All Ready at Once"</p>
      <p class="motto">"Every yes runs out. Launch while they all still hold."</p>
      <svg class="wide-only" viewBox="0 0 360 134" aria-hidden="true">
        <rect class="window" x="150" y="0" width="65" height="134" rx="6"/>
        for (top, start, end) in sample_spans key top {
          <rect class="span" x={start} y={top} width={end - start} height="16" rx="4"/>
          <rect class="shared" x="150" y={top} width="65" height="16"/>
        }
      </svg>
    </aside>
    <main class="stack">children()</main>
  </div>
}
