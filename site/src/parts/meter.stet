// How close a link is, once popularity has been allowed for.
import ../rules/counting/links { Link }
import ../rules/counting/strength { closeness_of }

pub view Meter(link: Link) {
  live closeness = closeness_of(link.strength)

  <span class="meter">
    for pip in 0..4 { <i class.lit={pip <= Int(@closeness)}></i> }
    <span>{@closeness.label}</span>
  </span>
}
