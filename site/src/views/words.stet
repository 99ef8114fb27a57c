// How the page writes lofts, lengths and clubs.
import ../rules/catalog { HalfDegrees, Head, QuarterInches }
import ../rules/club { Club }
import ../rules/coverage { Coverage }
import ../rules/gaps { Gap }
import ../rules/pricing { Dollars, Job }

const quarters: List<Text> = ["", "¼", "½", "¾"]

pub fn degrees(loft: HalfDegrees) -> Text { "{F64(loft) / 2.0}°" }

pub fn inches(length: QuarterInches) -> Text {
  if 0 < length < 4 { "{quarters[length]} in" } else { "{length / 4}{quarters[length % 4]} in" }
}

pub fn bend(club: Club) -> Text {
  if club.bend == 0 { return "stock" }
  "{degrees(club.bend.abs())} {if club.bend < 0 { "strong" } else { "weak" }}"
}

pub fn extension(club: Club) -> Text {
  if club.extension == 0 { return "standard" }
  "{inches(club.extension.abs())} {if club.extension < 0 { "short" } else { "long" }}"
}

pub fn head(head: Head) -> Text {
  "{head.stamp.title} {degrees(head.loft)}, {head.model.title.lower_ascii()}"
}

pub fn club(club: Club) -> Text { "{club.stamp().title} {degrees(club.loft())}" }

// Names the head's model and all that isn't stock, which tells two builds of a club apart.
pub fn build(club: Club) -> Text {
  var parts: List<Text> = [club.head.model.title]
  if club.bend != 0 { parts.push(bend(club)) }
  if club.extension != 0 { parts.push(extension(club)) }
  if club.shaft != club.family().stock_shaft { parts.push("{club.shaft.grams} g shaft") }
  if club.added_grams > 0 { parts.push("+{club.added_grams} g") }
  parts.join(", ")
}

pub fn club_and_build(named: Club) -> Text { "{club(named)} ({build(named).lower_ascii()})" }

// No two builds have the same one of these, so it can be a key.
pub fn identity(club: Club) -> Text { "{club.head.name} {build(club)}" }

// Names one of a bag's gaps by the clubs at its ends.
pub fn gap(gap: Gap, coverage: Coverage) -> Text {
  (shorter, longer) = coverage.clubs_around(gap) else return "{gap.near} to {gap.far}"
  "{shorter.stamp().mark} to {longer.stamp().mark}"
}

pub fn dollars(amount: Dollars) -> Text { "${amount}" }

pub fn charge(added: Dollars) -> Text {
  if added == 0 { return "No charge" }
  "{if added < 0 { "−" } else { "+" }}{dollars(added.abs())}"
}

pub fn job(job: Job) -> Text {
  match job {
    :keep => "Keep"
    :alter(_) => "Alter"
    :buy => "Buy"
  }
}

// Says what has to be done to the member's own club, from what to what.
pub fn alterations(own: Club, club: Club) -> List<Text> {
  settings: List<(Text, Text, Text)> = [
    ("Loft", degrees(own.loft()), degrees(club.loft())),
    ("Shaft", own.shaft.title, club.shaft.title),
    ("Length", inches(own.length()), inches(club.length())),
    ("Added weight", "{own.added_grams} g", "{club.added_grams} g"),
  ]
  settings.filter(it => it.1 != it.2).map(((name, from, to)) => "{name} {from} to {to}")
}

expect degrees(21) == "10.5°" and degrees(62) == "31°"
expect inches(148) == "37 in" and inches(181) == "45¼ in" and inches(2) == "½ in"

expect build(
  Club.stock(:forged_7).with_bend(-3).with_extension(-1).with_shaft(:steel_95).with_added_grams(2)
) == "Forged, 1.5° strong, ¼ in short, 95 g shaft, +2 g"
