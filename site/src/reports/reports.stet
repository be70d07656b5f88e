// The views of the whole basin that go under the map.
import ./timeline { Timeline }

pub view Reports() {
  <section class="reports" aria-label="The whole basin"><Timeline/></section>
}
