// The list of collisions above the calendar, and the button that clears them all.
import icons { Icon }
import ./inspector/inspector
import ./resolve_all
import ./rules/season { Collision }
import ./store
import ./words { span, units }

pub view Collisions() {
  live found = store.season.open_collisions()

  <div class="collisions" tabindex="-1">
    if @found.is_empty() {
      <b class="success"><Icon name={icons.circle_check}/>"No collisions"</b>
      if store.season.collisions().is_empty() {
        <span class="muted">"Every launch gets all of its space."</span>
      } else {
        <span class="muted">"Those that are drawn lie in closed weeks."</span>
      }
    } else {
      <b class="danger">
        <Icon name={icons.triangle_alert}/>{@found.size.with_noun("collision", "collisions")}
      </b>
      <ul>
        for i, collision in @found key i { <li><CollisionButton collision={collision}/></li> }
      </ul>
      <button
        class="small"
        data-tip="Give each colliding tail the ending that earns most, and clears it if any can"
        on.click={resolve_all.start()}
      >
        <Icon name={icons.sparkles}/>"Resolve all"
      </button>
    }
  </div>
}

view CollisionButton(collision: Collision) {
  live tail = collision.tail.product
  live launch = collision.launch.product
  live weeks = span("week", collision.first_week(), collision.last_week())
  live leftovers = units(collision.leftovers())
  live story = if store.plan.has_launched(@launch) {
    "{@tail.name} had {@leftovers} left when {@launch.name} launched"
  } else {
    "{@tail.name} has {@leftovers} left when {@launch.name} launches"
  }

  fn inspect() {
    store.select(@tail.id)
    inspector.show(:clearance)
  }

  <button class="small chip" aria-label="{@story}, {@weeks}" data-tip={@story} on.click={inspect()}>
    <span><span class="name">"{@tail.flavor.emoji} {@tail.name}"</span><small>"into"</small></span>
    <span>
      <span class="name">"{@launch.flavor.emoji} {@launch.name}"</span><small>{@weeks}</small>
    </span>
  </button>
}
