// The buttons and the slider that move through the steps.
import icons { Icon }
import ../desk

pub view Transport() {
  live is_at_start = desk.position == 0
  live is_at_end = desk.position == desk.last

  <div class="transport" role="group" aria-label="Steps">
    <button
      class="ghost icon"
      aria-label="Go to the start"
      disabled={@is_at_start}
      on.click={desk.go_to(0)}
    >
      <Icon name={icons.chevron_first}/>
    </button>
    <button
      class="icon"
      aria-label="Step back"
      disabled={@is_at_start}
      on.click={desk.go_to(desk.position - 1)}
    >
      <Icon name={icons.chevron_left}/>
    </button>
    <button class="play" on.click={desk.play_or_pause()}>
      if desk.is_playing {
        <Icon name={icons.pause}/>"Pause"
      } else {
        <Icon name={icons.play}/>"Play"
      }
    </button>
    <button
      class="icon"
      aria-label="Step forward"
      disabled={@is_at_end}
      on.click={desk.go_to(desk.position + 1)}
    >
      <Icon name={icons.chevron_right}/>
    </button>
    <button
      class="ghost icon"
      aria-label="Go to the end"
      disabled={@is_at_end}
      on.click={desk.go_to(desk.last)}
    >
      <Icon name={icons.chevron_last}/>
    </button>
    <input
      type="range"
      aria-label="Step"
      min="0"
      max={desk.last}
      value={desk.position}
      on.input={desk.go_to(value)}
    />
  </div>
}
