// A line of weeks for each person, up to the Exhibition.
import icons { Icon }
import page
import viewport
import ../art/cameo { Cameo }
import ../art/gizmo { GadgetIcon }
import ../rules/cast { Assistant, Person, Rival }
import ../session
import ../story/schedule { Scribble, Span, scribbles, spans }
import ./bar_tip { BarTip, TippedBar }
import ./layout { is_single_column }
import ./method_icon { MethodIcon }

pub view Calendar() {
  task follow_present {
    restart on session.invention, session.shop.week, viewport.width

    // In a wider window every week is in sight, so there's nothing to measure.
    if not is_single_column() { return }
    await next_draw()
    center_week(max(session.shop.week, 1))
  }

  <section class="calendar paper" aria-label="The calendar">
    <h2>"{session.invention.deadline} weeks to the Exhibition"</h2>
    <div id="lanes" class="lanes">
      <div class="line" aria-hidden="true">
        <div class="corner"></div>
        <div class="track ruler">
          for week in 1..=session.invention.deadline { <span>"{week}"</span> }
        </div>
      </div>
      <Lane person={:player} role="inventor"/>
      for assistant in Assistant.all {
        <Lane person={:assistant(assistant)} role={assistant.job}/>
      }
      for rival in Rival.all {
        <Lane person={:rival(rival)} role="rival in {rival.field.name}"/>
      }
    </div>
    <BarTip/>
    // Those texts that name a gadget can be read here, without a hover or a tap.
    for span in spans(session.shop, :player) {
      :move(move) = span.activity else continue
      gadget = move.gadget else continue
      <p class="footnote"><GadgetIcon gadget={gadget}/>{span.description()}</p>
    }
    <div class="advice">
      <p>
        <b>"Wait for assistants."</b>
        " Crediting one mends a loop only if their scribble was made before you used the hint."
      </p>
      <p>
        <b>"Write to rivals early."</b>
        " They solve one clue at a time, in their own field unless it comes in the scented "
        "envelope, and have to finish by the Exhibition."
      </p>
    </div>
  </section>
}

// Scrolls the week to the middle of the space beside the names. Window.scroll_into_view would move
// the page as well.
fn center_week(week: Int) {
  lanes = page.rect("#lanes") else return
  names = page.rect("#lanes .corner") else return
  ruler = page.rect("#lanes .ruler") else return
  middle = ruler.width * (F64(week) - 0.5) / F64(session.invention.deadline)
  left = middle - (lanes.width - names.width) / 2.0
  Window.scroll("lanes", left.round().to_int() else panic("a width is finite"), 0)
}

fn percent(weeks: Int) -> F64 { F64(100 * weeks) / F64(session.invention.deadline) }

view Lane(person: Person, role: Str) {
  <div class="line">
    <div class="who">
      <svg viewBox="-16 -16 32 32" aria-hidden="true"><Cameo person={person}/></svg>
      <span><b>{person.short_name()}</b><small>{role}</small></span>
    </div>
    <div class="track lane" style.background-size="{percent(1)}%">
      for span in spans(session.shop, person) { <Bar span={span}/> }
      if person is :assistant(assistant) {
        for scribble in scribbles(session.shop, assistant) { <Flag scribble={scribble}/> }
      }
    </div>
  </div>
}

view Bar(span: Span) {
  live has_room = span.end - span.start >= 4

  <TippedBar
    text={span.description()}
    class="bar"
    class.looped={span.left_loop}
    class.waited={span.activity == :wait}
    style.left="{percent(span.start)}%"
    style.width="{percent(span.end - span.start)}%"
  >
    match span.activity {
      :move(move) => {
        <MethodIcon method={move.method} gadget={move.gadget}/>
        if @has_room { {move.part.title} }
      }
      :wait => <Icon name={icons.coffee}/>
      :solve(part) => {
        <Icon name={icons.flask_conical}/>
        if @has_room { {part.title} }
      }
    }
  </TippedBar>
}

view Flag(scribble: Scribble) {
  <span class="flag stage-{scribble.stage.name}" style.left="{percent(scribble.week)}%">
    <Icon name={icons.notebook_pen}/>
    if scribble.stage == :spoiled {
      "{scribble.part.title}, too late"
    } else {
      "{scribble.part.title}, week {scribble.week}"
    }
  </span>
}
