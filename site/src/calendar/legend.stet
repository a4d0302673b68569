// The key to the calendar's marks.
import icons { Icon }

pub view Legend() {
  <ul class="legend flavored" aria-label="Key">
    <li><i class="ordering"></i>"On order"</li>
    <li><Icon name={icons.package}/>"Cases delivered"</li>
    <li><i class="leftovers"></i>"Tail of leftovers"</li>
    <li><i class="clash"></i>"Collision"</li>
    <li><Icon name={icons.trash_2}/>"Written off"</li>
    <li class="flag"><Icon name={icons.flag}/>"Suggested last order"</li>
    <li><i class="shaded"></i>"Closed"</li>
    <li><i class="outlined"></i>"This week"</li>
    <li class="hint">"Drag a block or its edges"</li>
  </ul>
}
