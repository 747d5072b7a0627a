// The frame round the drawing. It zooms, and it scrolls along a train that doesn't fit.
import browser { HTMLElement, ResizeObserver }
import icons { Icon }
import page
import extra/zoomable { Zoom, Zoomable }
import ./emphasis { Emphasis }

pub view Viewer(emphasis: Emphasis, children: view()) {
  var zoom = Zoom()
  var is_cut_off = false

  live is_zoomed = @zoom.scale > 1.0

  fn watch_width(scroller: HTMLElement) {
    ResizeObserver(_ => @is_cut_off = scroller.scroll_width > scroller.client_width)
      .observe(scroller)
  }

  // The first question is read from the input. After a miss, the page points further along.
  task follow {
    restart on emphasis.asked, emphasis.faulty

    if emphasis.faulty is none and emphasis.steps is none { return }

    // Scrolling can only reach all of the drawing when it's zoomed out.
    @zoom = Zoom()
    await next_draw()
    if emphasis.faulty is not none { scroll_to(".fault", 0.5) } else { scroll_to(".asked", 0.9) }
  }

  // Scrolls until an element's middle is that share of the way across the frame.
  fn scroll_to(selector: Str, share: F64) {
    (some(target), some(drawing)) = (page.rect(selector), page.rect(".drawing")) else return
    (some(scroller), some(frame)) =
      (page.rect("#scroller"), page.rect(".zoomable-frame")) else return

    // Zooming out is animated, so the drawing may still be enlarged.
    scale = scroller.width / frame.width
    left = (target.x + target.width / 2.0 - drawing.x) / scale - frame.width * share
    Window.scroll("scroller", left.to_int() else return, 0)
  }

  <Zoomable label="Gearbox" zoom={edit @zoom}>
    <div id="scroller" class="scroller" class.zoomed={@is_zoomed} on.mount={watch_width(element)}>
      children()
    </div>
    if @is_cut_off and not @is_zoomed {
      <p class="scroll-hint"><Icon name={icons.move_horizontal}/>"Scroll sideways for the rest"</p>
    }
  </Zoomable>
}
