// The porch, where the chime hangs and the pointer fans it.
import icons { Icon }
import ../rules/vector { Vector }
import ../rules/wind { Breeze }
import ../state/design
import ../state/mallet
import ../state/porch
import ../state/sound
import ./backdrop { Backdrop }
import ./chime_picture { ChimePicture }

// The view box is so narrow that its height always sets the scale, and the rest shows on each side.
const top = -140.0
const height = 1140.0

// Sweeping this far across the picture makes a gust of strength 1.
const sweep_per_gust = 320.0
const most_wisps = 40

// A stretch of the pointer's path, which fades as soon as it's drawn.
data Wisp { key id: Int, from: Vector, to: Vector }

pub view Stage() {
  var wisps: List<Wisp> = []

  fn sweep(event: PointerEvent) {
    scale = height / max(event.height, 1.0)
    to = Vector { x: (event.x - event.width / 2.0) * scale, y: event.y * scale + top }
    moved = Vector { x: event.dx, y: event.dy } * scale

    // A pointer that comes in from elsewhere can report its whole jump as one move.
    stroke = moved.at_most(sweep_per_gust)
    porch.fan(stroke / sweep_per_gust)
    @wisps.push(Wisp { id: (@wisps.last()?.id else 0) + 1, from: to - stroke, to })
    if @wisps.size > most_wisps { _ = @wisps.remove(0) }
  }

  <section class="stage metal-{design.current.metal.name}" aria-label="The porch">
    <Backdrop/>
    <svg
      class="scene"
      viewBox="-150 {top} 300 {height}"
      role="img"
      aria-label="The wind chime"
      on.pointerup={sound.wake()}
      on.pointermove={sweep(event)}
    >
      <Fireflies/>
      <ChimePicture/>
      for wisp in @wisps {
        <line class="wisp" x1={wisp.from.x} y1={wisp.from.y} x2={wisp.to.x} y2={wisp.to.y}/>
      }
    </svg>
    <WindControls/>
  </section>
}

fn wrap(value: F64, span: F64) -> F64 { value - span * (value / span).floor() }

// They ride on the air, and so show which way it's blowing.
view Fireflies() {
  for i in 0..24 {
    speed = 90.0 + wrap(F64(i) * 47.0, 130.0)
    x = wrap(F64(i) * 613.0 + porch.drift.x * speed, 2000.0) - 1000.0
    y = wrap(F64(i * i) * 89.0 + porch.drift.y * speed / 4.0, 800.0)
    <circle
      class="firefly"
      cx={x}
      cy={y + 100.0}
      r={speed / 80.0}
      opacity={min(y, 800.0 - y) / 400.0}
    />
  }
}

view WindControls() {
  <div class="wind">
    if mallet.play.running {
      <p>
        "The breeze waits for the mallet. "
        <button class="link" on.click={mallet.play.stop()}>"Stop playing"</button>
      </p>
    } else {
      <p>"Sweep across the porch to fan a gust."</p>
    }
    <div class="row">
      <div class="segmented" role="group" aria-label="Breeze">
        for breeze in Breeze.all {
          <button aria-pressed={porch.breeze == breeze} on.click={porch.set_breeze(breeze)}>
            {breeze.label}
          </button>
        }
      </div>
      <button on.click={porch.send_gust()}><Icon name={icons.wind}/>"Gust"</button>
    </div>
  </div>
}
