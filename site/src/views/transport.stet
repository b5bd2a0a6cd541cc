// The buttons that play the shot, and go from mark to mark.
import icons { Icon }
import ../editor
import ../player
import ./icon_button { IconButton }

pub view Transport() {
  <div class="transport">
    <IconButton
      label="Previous mark"
      icon={icons.step_back}
      class="ghost"
      on.click={player.go_by_marks(-1)}
    />
    <button class="primary" on.click={player.toggle()}>
      if player.is_playing {
        <Icon name={icons.pause}/>"Stop"
      } else {
        <Icon name={icons.play}/>"Play"
      }
    </button>
    <IconButton
      label="Next mark"
      icon={icons.step_forward}
      class="ghost"
      on.click={player.go_by_marks(1)}
    />
    <p class="now">"Frame {player.frame} of {editor.shot.frame_count}, mark {player.mark + 1}"</p>
  </div>
}
