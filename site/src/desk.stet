// The case that's open, and how far into it the page is looking.
import ./rules/disagreement
import ./rules/examples { Example }

pub var scenario = Example.lost_reply.scenario()

// None stands for the last step, however many steps there come to be.
var chosen_position: Int? = none

pub var is_playing = false

pub live run = @scenario.run_with(@scenario.behavior)
pub live last = @run.steps.size
pub live position = min(@chosen_position else @last, @last)
pub live first_disagreement = disagreement.first_in(@run)

pub fn go_to(step: Int) {
  @is_playing = false
  move_to(step)
}

fn move_to(step: Int) {
  @chosen_position = if step >= @last { none } else { max(step, 0) }
}

pub fn play_or_pause() {
  if not @is_playing and @position == @last { move_to(1) }
  @is_playing = not @is_playing
}

task play {
  run while @is_playing

  while @position < @last {
    await sleep(2s)
    move_to(@position + 1)
  }

  @is_playing = false
}
