import icons { Icon }
import ../rules/panel { Panel }
import ./paths

// A panel's shape, small enough for a list.
pub view Silhouette(panel: Panel) {
  bounds = paths.bounds(panel)

  <svg
    class="silhouette"
    viewBox="{bounds.left} 0 {bounds.width} {bounds.height}"
    aria-hidden="true"
  >
    <path d={paths.outline(panel)}/>
  </svg>
}

pub view NoSilhouette() {
  <span class="silhouette"><Icon name={icons.triangle_alert}/></span>
}
