// Canvases that stay sharp, and that are painted only when there's something new to show.
import browser
import ../art/brush { Brush, brush_for }

pub const glide_ms = 420.0

// Calls `on.paint` whenever the subject or the canvas's size changes. Whatever that size is, the
// brush's picture is `width` by `height`.
pub view Easel<T: Copy + Equal + Owned>(
  subject: T,
  width: F64,
  height: F64,
  label: Str,
  on.paint: Brush,
) {
  var canvas: HTMLCanvasElement? = none
  var pixels_across = 0.0

  fn watch(element: HTMLCanvasElement) {
    @canvas = element
    ResizeObserver(_ => @pixels_across = F64(element.client_width) * window.device_pixel_ratio)
      .observe(element)
  }

  task repaint {
    run while @pixels_across > 0.0
    restart on subject, @pixels_across

    element = @canvas else return
    element.width = @pixels_across.round()
    element.height = (@pixels_across * height / width).round()
    on.paint(brush_for(element, width) else return)
  }

  <canvas
    role="img"
    aria-label={label}
    style.aspect-ratio="{width} / {height}"
    on.mount={watch(element)}
  ></canvas>
}

// After each change of `target`, `shown` eases toward it from wherever it had got to.
pub helper glide<T: Copy + Equal + Owned>(
  target: T,
  blend: fn(T, T, F64) -> T,
  length_ms: F64 = glide_ms,
) {
  pub var shown = target

  task follow {
    restart on target

    from = copy @shown
    if from != target and not Window.matches_media("(prefers-reduced-motion: reduce)") {
      start = await Window.next_frame()
      loop {
        time = (await Window.next_frame() - start) / length_ms
        if time >= 1.0 { break }
        @shown = blend(from, target, time * time * (3.0 - 2.0 * time))
      }
    }

    @shown = target
  }
}
