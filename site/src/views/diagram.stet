// The exchange as a sequence diagram, with a row for each step. The style sheet does the geometry.
import ../rules/disagreement
import ../rules/messages { Party }
import ../rules/moves { label_of }
import ../rules/run { Run }
import ../words/names { caption }
import ../words/narration { tell }
import ./wires { Wire, wires_of }

const row_height = 40

// How many earlier steps stay in sight above the current one.
const rows_above = 4

pub view Diagram(run: Run, position: Int, viewpoint: Party?, on.choose: Int) {
  live wires = wires_of(run)
  live track_count = (@wires.map(wire => wire.track).max() else 0) + 1
  live first_disagreement = disagreement.first_in(run)

  // This scrolls the diagram alone, where `scroll_into_view` would move a phone's whole page.
  task follow_the_step {
    restart on position, run.steps.size

    await next_draw()
    Window.scroll("diagram", 0, max(position - 1 - rows_above, 0) * row_height)
  }

  <div id="diagram" class="diagram">
    <div class="sheet" style.--row="{row_height}px" style.--tracks={@track_count}>
      for party in Party.all key party { <div class="lifeline" data-lane={party}></div> }
      for index, wire in @wires key index {
        <Arrow wire={wire} position={position} viewpoint={viewpoint}/>
      }
      <ol aria-label="The exchange">
        for number in 1..=run.steps.size {
          <Row
            run={run}
            number={number}
            position={position}
            viewpoint={viewpoint}
            is_flagged={@first_disagreement == number}
            on.choose={on.choose(number)}
          />
        }
      </ol>
    </div>
  </div>
}

view Arrow(wire: Wire, position: Int, viewpoint: Party?) {
  live kind = wire.kind()

  // A sender sees a message leave, and no more. Its receiver sees it only once it has arrived.
  live is_received = viewpoint == @kind.to and not wire.is_lost and wire.ends_at <= position
  live is_leaving = viewpoint == @kind.from and wire.sent_at <= position

  if viewpoint is not none and not @is_received and not @is_leaving { return }

  <div
    class="wire"
    class.ahead={position < wire.ends_at}
    class.current={position == wire.ends_at}
    class.lost={wire.is_lost and viewpoint is none}
    class.leaving={@is_leaving}
    class.notice={wire.message.body is :notification(_)}
    data-from={@kind.from}
    data-to={@kind.to}
    style.--sent={wire.sent_at}
    style.--ends={wire.ends_at}
    style.--track={wire.track}
  >
    <div class="down"></div>
    <div class="across"></div>
    if wire.sent_at <= position < wire.ends_at {
      <div class="trail" style.--now={position}></div>
    }
  </div>
}

view Row(run: Run, number: Int, position: Int, viewpoint: Party?, is_flagged: Bool, on.choose) {
  live step = run.steps[number - 1]
  live line = tell(run, number)
  live is_unseen = viewpoint is not none and (@step.move.actor() != viewpoint or number > position)

  <li class.ahead={number > position}>
    <button
      class="plain"
      aria-label={if @is_unseen { "Step {number}" } else { "Step {number}: {@line.sentence}" }}
      aria-current={if number == position { "step" } else { "false" }}
      on.click={on.choose()}
    >
      <span class="count">"{number}"</span>
      if not @is_unseen and @step.taken is some(message) {
        kind = label_of(message).kind
        words = caption(message)
        is_lost = @step.move is :lose(_)
        <span class="caption" class.lost={is_lost} data-from={kind.from} data-to={kind.to}>
          <b>
            {words.title} if is_lost { ", lost" }
          </b>
          " "
          <span>{words.detail}</span>
        </span>
      }
      if not @is_unseen and @step.move.actor() is some(actor) {
        <span class="deed" data-lane={actor} data-tone={@line.badge.tone}>{@line.badge.text}</span>
      }
      if is_flagged and viewpoint is none { <span class="flag">"First disagreement"</span> }
    </button>
  </li>
}
