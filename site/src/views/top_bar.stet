// The picture's name, and where the rehearsal has got to.
import icons { Icon }
import ../ink { layered }
import ../screens
import ../studio
import ./canvas { Swatch }

pub view TopBar() {
  live inks = studio.current.design.inks
  live step = if studio.current.is_transferred() { studio.current.round() + 1 } else { 0 }

  <header>
    <button class="ghost" on.click={screens.show_pictures()}>
      <Icon name={icons.arrow_left}/>"Pictures"
    </button>
    <h1>{studio.current.picture.title()}</h1>
    if screens.shown is :bench | :debrief {
      <button class="ghost" on.click={screens.show_plan()}>
        <Icon name={icons.printer}/>"Plan"
      </button>
    }
    <ol aria-label="Steps">
      <Step number={0} reached={@step}>"Transfer"</Step>
      for index, ink in @inks key index {
        <Step number={index + 1} reached={@step}>
          <Swatch color={layered([ink])}/><span class="name">{ink.label}</span>
        </Step>
      }
      <Step number={@inks.size + 1} reached={@step}>"Debrief"</Step>
    </ol>
  </header>
}

view Step(number: Int, reached: Int, children: view()) {
  <li class.done={number < reached} aria-current={if number == reached { "step" } else { "false" }}>
    children()
  </li>
}
