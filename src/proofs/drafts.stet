// Proves that checking a message and recording it give nothing away. privacy.stet builds on these.
part of drafts

// A draft depends on nobody's records or secrets but its sender's.
pub proof fn ignores_what_others_saw(
  a: Records,
  b: Records,
  secrets_in_a: Secrets,
  secrets_in_b: Secrets,
  message: Message,
  audience: List<Name>,
) {
  require a.person == message.sender, a.is_same_as(b)
  require secrets_in_a.is_same_for(secrets_in_b, message.sender)
  claim if Draft(a, secrets_in_a, message, audience) returns in_a
      and Draft(b, secrets_in_b, message, audience) returns in_b {
    in_a == in_b
  }

  same_check(a, b, message, audience)
  secrets.same_rows_open_alike(secrets_in_a, secrets_in_b, message.sender)
}

proof fn same_check(a: Records, b: Records, message: Message, audience: List<Name>) {
  require a.is_same_as(b)
  claim if check(a, message, audience) returns in_a and check(b, message, audience) returns in_b {
    in_a == in_b
  }

  recollection.is_recalled_alike(a, b, message.text, audience)
  if Recollection(a, message.text, audience) returns known
      and plan_for(message, known) returns plan {
    records.same_repeats(a, b, plan.search.runs, known.numbers())
  }
}

// **A release leaves no trace of a secret,** since only a draft's credits and outline go into its
// readers' records.
pub proof fn credits_ignore_secrets(
  records: Records,
  a: Secrets,
  b: Secrets,
  message: Message,
  audience: List<Name>,
) {
  require records.person == message.sender
  claim if Draft(records, a, message, audience) returns in_a
      and Draft(records, b, message, audience) returns in_b {
    in_a.credits == in_b.credits and in_a.outline == in_b.outline
  }
}

// A reader's new trail depends on nobody's rows but their own.
pub proof fn leaves_same_trail(
  draft: Draft,
  before: (Trails, Trails),
  after: (Trails, Trails),
  sightings: (Sightings, Sightings),
  reader: Name,
  number: Int,
) {
  claim if before.0.is_same_for(before.1, reader)
      and sightings.0.is_same_for(sightings.1, reader)
      and draft.has_left_trail(before.0, after.0, sightings.0, reader, number)
      and draft.has_left_trail(before.1, after.1, sightings.1, reader, number) {
    after.0.is_same_for(after.1, reader)
  }
}
