// The panel beside the map, which is all about the centered place.
import ./heading { Heading }
import ./water { Water }

pub view Panel() {
  <aside class="panel" aria-label="The centered place">
    <Heading/>
    <Water/>
  </aside>
}
