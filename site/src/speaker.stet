// Plays the board's sounds, once somebody has asked for them.
import browser
import icons { Icon }
import ./noises
import ./world { World }

data Mixer { context: AudioContext, rattle: GainNode, wind: GainNode }

// This is none while the sound is off.
var mixer: Mixer? = none
var departures_heard = 0

pub view SoundButton() {
  <button
    class="icon ghost sound"
    aria-label="Sound"
    aria-pressed={@mixer is not none}
    on.click={await toggle()}
  >
    <Icon name={if @mixer is none { icons.volume_x } else { icons.volume_2 }}/>
  </button>
}

fn toggle() {
  if @mixer.take() is some(playing) {
    await playing.context.close()
  } else if window.supports("AudioContext") {
    context = AudioContext()
    rattle = play(context, noises.rattle(), 0.0, repeats: true)
    wind = play(context, noises.wind(), 0.0, repeats: true)
    @mixer = Mixer { context, rattle, wind }
  }
}

pub fn follow(world: World) {
  has_departed = replace(edit @departures_heard, world.departures) < world.departures
  playing = @mixer else return
  now = playing.context.current_time
  clattering = world.timetable.trains.count(
    row => row is some(train) and (train.clatter > 0 or train.stage is not :waiting)
  )
  swell(playing.rattle, 0.04 + 0.35 * F64(clattering).sqrt(), now)
  swell(playing.wind, 0.05 + 0.25 * F64(world.weather().squall), now)
  if has_departed { _ = play(playing.context, noises.whistle(), 0.16) }
}

// The sound dies away unless this is called again, so that a hidden tab falls silent.
fn swell(volume: GainNode, level: F64, now: F64) {
  volume.gain.cancel_scheduled_values(now)
  volume.gain.set_target_at_time(level, now, 0.05)
  volume.gain.set_target_at_time(0, now + 0.3, 0.1)
}

// Returns the sound's volume control.
fn play(context: AudioContext, samples: [F32], level: F64, repeats: Bool = false) -> GainNode {
  buffer = AudioBuffer(length: samples.size, sample_rate: noises.samples_a_second)
  buffer.copy_to_channel(Float32Array(samples), 0)
  source = AudioBufferSourceNode(context, buffer: buffer, loop_value: repeats)
  volume = GainNode(context, gain: level)
  source.connect(volume)
  volume.connect(context.destination)
  source.start()
  volume
}
