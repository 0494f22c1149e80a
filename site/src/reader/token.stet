// One face in the picture. Every face keeps its own token, so when a mask comes off, its token can
// shrink and glide over to its wearer's shoulder.
import icons { Icon }
import ../portrait { emblem_of, hue_of }
import ../rules/drawing { Lettering, bulk_for, label_lines }
import ../rules/entries { Character }
import ../rules/name_tags { Side, token_radius }
import ../rules/point { Point }
import ./visit

// Someone who stands out has a `side` for their name. Anyone else has it below.
pub view Token(
  position: Size,
  face: Character,
  at: Point,
  side: Side?,
  lettering: Lettering,
  boost: F64,
) {
  live mask_number = visit.web.people.get(position)?.masks().find(face)
  live is_selected = visit.selected == position or visit.goal == position
  live is_dead = visit.dead.has(face.name)

  fn toggle() {
    if @is_selected and visit.goal is none {
      visit.select_nobody()
    } else {
      visit.select(face.name)
    }
  }

  <g
    class="token"
    class.mask={@mask_number is not none}
    class.dead={@is_dead}
    class.lit={@is_selected or side is not none}
    style.--hue="{hue_of(face.name)}"
    style.--mask-number="{@mask_number else 0}"
    transform="translate({at.x} {at.y})"
    role="button"
    tabindex="0"
    aria-label={if @is_dead { "{face.name}, dead" } else { face.name }}
    aria-pressed={@is_selected}
    on.click={toggle()}
    on.keydown.enter={toggle()}
    on.keydown.space.prevent={toggle()}
  >
    <g transform="scale({bulk_for(boost)})">
      <g class="disc">
        <circle r={token_radius}/>
        <text aria-hidden="true">{emblem_of(face)}</text>
        if @is_dead {
          <g class="skull" transform="translate(-37 -37)">
            <rect width="28" height="28" rx="14"/>
            <Icon name={icons.skull} x="4" y="4" width="20" height="20"/>
          </g>
        }
      </g>
    </g>
    if @mask_number is none {
      <Name name={face.name} side={side else :below} lettering={lettering} boost={boost}/>
    }
  </g>
}

// A name, on one side of a token that's at the origin.
pub view Name(name: Str, side: Side, lettering: Lettering, boost: F64) {
  lines = label_lines(name, lettering.width)

  // This is the middle of the first line, in ems from where the name meets its token.
  first = (side.y * F64(lines.size) - F64(lines.size - 1)) / 2.0
  reach = token_radius * bulk_for(boost) + 8.0 * boost

  <g
    class="tag {side.name}"
    font-size={lettering.size}
    transform="translate({side.x * reach} {side.y * reach}) scale({boost})"
  >
    for i, line in lines key i {
      <text class="name" dy="{first + F64(i) + 0.3}em">{line}</text>
    }
  </g>
}
