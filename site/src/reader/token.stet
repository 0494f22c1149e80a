// One face in the picture. Every face keeps its own token, so when a mask comes off, its token can
// shrink and glide over to its wearer's shoulder.
import icons { Icon }
import ../portrait { emblem_of, hue_of }
import ../rules/drawing { Side, free_side, label_lines }
import ../rules/entries { Character }
import ../rules/point { Point }
import ./visit

// `lit_toward` has the far end of each captioned line that meets this person.
pub view Token(position: Size, face: Character, at: Point, lit_toward: [Point], name_width: Size) {
  live mask_number = visit.web.people.get(position)?.masks().find(face)
  live is_selected = visit.selected == position or visit.goal == position
  live is_dead = visit.dead.has(face.name)

  // If captions hem in the selected person, their name gives way, since the panel has it.
  live side = free_side(at, lit_toward) else if @is_selected { none } else { Side.below }

  fn toggle() {
    if @is_selected and visit.goal is none {
      visit.select_nobody()
    } else {
      visit.select(face.name)
    }
  }

  <g
    class="token"
    class.mask={@mask_number is not none}
    class.dead={@is_dead}
    class.lit={@is_selected or not lit_toward.is_empty()}
    style.--hue="{hue_of(face.name)}"
    style.--mask-number="{@mask_number else 0}"
    transform="translate({at.x} {at.y})"
    role="button"
    tabindex="0"
    aria-label={if @is_dead { "{face.name}, dead" } else { face.name }}
    aria-pressed={@is_selected}
    on.click={toggle()}
    on.keydown.enter={toggle()}
    on.keydown.space.prevent={toggle()}
  >
    <g class="disc">
      <circle r="30"/>
      <text aria-hidden="true">{emblem_of(face)}</text>
      if @is_dead {
        <g class="skull" transform="translate(-37 -37)">
          <rect width="28" height="28" rx="14"/>
          <Icon name={icons.skull} x="4" y="4" width="20" height="20"/>
        </g>
      }
    </g>
    if @mask_number is none and @side is some(side) {
      lines = label_lines(face.name, name_width)
      for i, line in lines key i {
        if side == :below {
          <text class="name" y="33" dy="{i + 1}em">{line}</text>
        } else {
          <text class="name" y="-41" dy="{i + 1 - lines.size}em">{line}</text>
        }
      }
    }
  </g>
}
