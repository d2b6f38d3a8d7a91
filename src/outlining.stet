// Works out a message's outline, which is how its readers are to find it again in their trails.
part of drafts

// `copied` are the stretches that the sender has had in one piece. A loan with none of the
// message's runs is left out, since its readers only get its own passages.
fn outline_of(
  known: Recollection,
  parts: Parts,
  copied: [QuotedStretch],
  borrowed: [Loan],
) -> Outline {
  loans = borrowed.filter(loan => not parts.runs.within(loan.place).is_empty())
  stretches = Set.of(parts.stretches + loans.map(loan => loan.place)).keys()
  whole = known.spelling.whole()
  var anchors = stretches.filter_map(place => {
    rarest = try parts.runs.within(place).min_by(run => known.count(run.passage))
    anchor_for(known, place, rarest.passage)
  })

  // A message that's too short for a run is a short sentence itself, or else has no passage.
  if stretches.is_empty() and not parts.passages.is_empty() {
    sentence = Passage(known.spelling.letters_at(whole))
    anchors.push(anchor_for(known, whole, sentence))
  }

  seen = Set.of(copied.map(stretch => known.spelling.letters_at(stretch.place)))
  composed = parts.stretches.filter(place => not seen.has(known.spelling.letters_at(place)))
  Outline { delivery: Delivery { readers: known.audience, stretches, composed, loans }, anchors }
}

fn anchor_for(known: Recollection, place: Place, take run: Passage) -> Anchor {
  Recollection { spelling, audience, .. } = known
  is_whole = place == spelling.whole()
  contents = "{spelling.letters_at(place)} {spelling.figures_at(place)} {is_whole} {audience}"
  Anchor { run, digest: codec.hex(sha256.sha256(contents)) }
}
