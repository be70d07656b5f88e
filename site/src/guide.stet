// A short account of the model, for people who are going to argue from its figures.
import icons { Icon }
import widgets/dialog

pub view GuideButton() {
  var is_open = false

  <button
    class="ghost icon"
    aria-label="How it works"
    data-tip="How it works"
    on.click={@is_open = true}
  >
    <Icon name={icons.circle_question_mark}/>
  </button>
  if @is_open {
    <dialog.Dialog class="guide" aria-label="How the river works" on.close={@is_open = false}>
      <h2 tabindex="-1" autofocus>"How the river works"</h2>
      <Sections/>
      <footer><button on.click={@is_open = false}>"Close"</button></footer>
    </dialog.Dialog>
  }
}

view Sections() {
  <Section title="Reading the map">
    "Each color is one headwater's water, and a wider river carries more. Under each place are a "
    "month and the units that get there in it. While you follow the water, places upstream are "
    "shown earlier and places downstream later, by the travel time."
  </Section>
  <Section title="Who is served first">
    "Upstream takes first. Each place meets its own demand, then any new withdrawal there takes "
    "from what's left, and the rest flows on. What's used doesn't return, and a shortfall isn't "
    "made up later. Withdrawals at the same place take oldest first, and the oldest is the lowest card."
  </Section>
  <Section title="What a withdrawal costs">
    "Its card compares the scenario with the same one in which only that withdrawal is off. It lists "
    "who goes shorter and which other withdrawals get less, over the whole calendar, and how much "
    "less water the basin ends 2029 with. “Who falls short” and the chart judge all the withdrawals "
    "together, so the cards' costs needn't add up to theirs."
  </Section>
  <Section title="Monthly limits">
    "In a month with a limit, a withdrawal asks for the smaller of its amount and that limit, still "
    "only within its dates and season. Under a limit of 0 it asks for nothing. An empty month has no "
    "limit."
  </Section>
  <Section title="Trimming to spare water">
    "A trim replaces a withdrawal's limits. It goes through the months within its dates and season, "
    "earliest first, and gives each the most, up to the amount, that it could really get with no cost "
    "then or later. So early months may use up water that later ones could have had. Later edits "
    "don't trim it again, and its card shows any cost that they bring."
  </Section>
  <Section title="Leading a river elsewhere">
    "In Edit, “Flows into” moves a place and all that's upstream of it. It can't flow into one of "
    "those, or the water would go in a circle. Every figure is worked out as if the basin had always "
    "been that way. Withdrawals stay at their places, and aren't trimmed again."
  </Section>
  <Section title="Dams">
    "A lake loses its evaporation, makes its scheduled release, supplies any withdrawal, and spills "
    "what it can't hold. So a dam can hide a withdrawal from those below it for many months."
  </Section>
  <Section title="Whose water">
    "Water that meets mixes completely. Its shares are rounded to whole units that still add up."
  </Section>
  <Section title="The calendar">
    "The river has been running through 20 ordinary years before 2027, so it doesn't start empty. "
    "Nothing is worked out past 2029, when a late withdrawal may still be on its way to someone."
  </Section>
}

view Section(title: Str, children: view()) {
  <section><h3>{title}</h3><p>children()</p></section>
}
