import icons { Icon }
import ../rules/panel_entry { Outcome }
import ./paths

// A panel's shape, small enough for a list.
pub view Silhouette(outcome: Outcome) {
  if outcome is :ready(panel) {
    bounds = paths.bounds(panel)
    <svg
      class="silhouette"
      viewBox="{bounds.left} 0 {bounds.width} {bounds.height}"
      aria-hidden="true"
    >
      <path d={paths.outline(panel)}/>
    </svg>
  } else {
    <NoSilhouette/>
  }
}

pub view NoSilhouette() {
  <span class="silhouette"><Icon name={icons.triangle_alert}/></span>
}
