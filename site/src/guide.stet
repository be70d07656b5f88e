// A short account of the model, for people who are going to argue from its figures.
import icons { Icon }
import widgets/dialog

pub view GuideButton() {
  var is_open = false

  <button
    class="ghost icon"
    aria-label="How it works"
    data-tip="How it works"
    on.click={@is_open = true}
  >
    <Icon name={icons.circle_question_mark}/>
  </button>
  if @is_open {
    <dialog.Dialog class="guide" aria-label="How the river works" on.close={@is_open = false}>
      <h2 tabindex="-1" autofocus>"How the river works"</h2>
      <Sections/>
      <footer><button on.click={@is_open = false}>"Close"</button></footer>
    </dialog.Dialog>
  }
}

view Sections() {
  <Section title="Reading the map">
    "Each color is one headwater's water, and a wider river carries more. Under each place are a "
    "month and the units that get there in it. While you follow the water, places upstream are "
    "shown earlier and places downstream later, by the travel time."
  </Section>
  <Section title="Who is served first">
    "Upstream takes first. Each place meets its own demand, then any new withdrawal there takes "
    "from what's left, and the rest flows on. What's used doesn't return, and a shortfall isn't "
    "made up later."
  </Section>
  <Section title="Dams">
    "A lake loses its evaporation, makes its scheduled release, supplies any withdrawal, and spills "
    "what it can't hold. So a dam can hide a withdrawal from those below it for many months."
  </Section>
  <Section title="Whose water">
    "Water that meets mixes completely. Its shares are rounded to whole units that still add up."
  </Section>
  <Section title="The calendar">
    "The river has been running through 20 ordinary years before 2027, so it doesn't start empty. "
    "Nothing is worked out past 2029, when a late withdrawal may still be on its way to someone."
  </Section>
}

view Section(title: Str, children: view()) {
  <section><h3>{title}</h3><p>children()</p></section>
}
