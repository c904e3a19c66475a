// What Overview and Housing both say of a group that runs short.
import extra/tui { Style }
import ./district { District }
import ./passage { Paragraph }
import ./study { ShortGroup }
import ./wording { Brevity }

pub fn paragraphs(district: District, short: ShortGroup, brevity: Brevity) -> List<Paragraph> {
  members = wording.members(district, short.group, brevity)
  cause = wording.cause(district, short.group, brevity)

  // Among names that are too long to list, the hours are easier to find on a row of their own.
  gap = if brevity is :in_full { " " } else { "\n" }
  [
    Paragraph {
      text: "{short.cars.with_commas()} short at {short.worst}: {members}",
      style: Style { color: :red },
    },
    Paragraph { text: "{cause}{gap}Short on {wording.periods(short.times)}.", indent: 2 },
  ]
}
