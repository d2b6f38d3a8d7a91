const offer = Passage("thelowestiwouldaccept")

test "a person recalls only what they've seen" {
  var sightings = Sightings()
  source = Source { author: "al", readers: ["al", "ann"] }
  sightings.record("ann", 3, offer, source)

  candidates = [Passage("somethingelseentirely"), offer]
  expect sightings.recall("ann", candidates)
    == [Match { passage: offer, first_seen: 3, sources: [source] }]
  expect sightings.recall("bob", candidates).is_empty()
}

test "each author's readers add up separately" {
  var sightings = Sightings()
  sightings.record("mia", 1, offer, Source { author: "ann", readers: ["ann", "mia"] })
  sightings.record("mia", 2, offer, Source { author: "bob", readers: ["bob", "mia"] })
  sightings.record("mia", 3, offer, Source { author: "ann", readers: ["al", "mia"] })

  expect sightings.get("mia", offer)?.first_seen == 1
  expect sightings.recall("mia", [offer])[0].sources == [
    Source { author: "ann", readers: ["ann", "mia", "al"] },
    Source { author: "bob", readers: ["bob", "mia"] },
  ]
}
