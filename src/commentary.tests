// What two children are told of their meeting.
import ./scenes { face_off }

test "a rule that both know settles a meeting, and both are told so" {
  var scene = face_off()
  scene.teach(["Ann", "Bob"], "anyone on the grass is safe unless holding a ball")
  scene.wait(1)
  reason = `What prevails is rule 1, "anyone on the grass is safe unless holding a ball", which you both know.`
  expect scene.read("Bob") == "You catch Ann, who is safe.\n  {reason}"
  expect scene.read("Ann") == "Bob catches you, but you're safe.\n  {reason}"
  expect not scene.child("Ann").is_it()
}

test "a rule that one hasn't heard doesn't count, and isn't given away" {
  (knower, other) = each(("Ann", "Bob"), ("Bob", "Ann"))
  var scene = face_off()
  scene.teach([knower], each("anyone is safe", "anyone running cannot tag"))
  scene.wait(1)
  expect scene.child("Ann").is_it()
  expect scene.read(knower).contains("applies.\n  {other} hasn't heard rule 1, ")
  expect scene.read(other).ends_with("\n  No rule that you both know applies.")
}

test "a rule that one hasn't heard is mentioned only if it would have changed the outcome" {
  (text, would_matter) = each(
    ("anyone standing still is safe", true),
    ("anyone running is safe", false),
    ("anyone running cannot tag", true),
    ("anyone standing still cannot tag", false),
    ("nobody standing still is safe", false),
  )
  knower = each("Ann", "Bob")
  var scene = face_off()
  scene.teach([knower], text)
  scene.wait(1)
  expect scene.read(knower).contains("hasn't heard") == would_matter
}

test "a conflict is explained by the number of conditions, and then by age" {
  (newer, explanation) = each(
    (
      "nobody is safe",
      """
        Bob catches you, but you're safe.
          What prevails is rule 1, "anyone on the grass is safe". It has more conditions (1 to 0), so it beats rule 2, "nobody is safe".
        """,
    ),
    (
      "nobody standing still is safe",
      """
        Bob tags you. You're It! Count to three, then `chase` somebody.
          What prevails is rule 2, "nobody standing still is safe". It is newer, so it beats rule 1, "anyone on the grass is safe".
        """,
    ),
  )
  var scene = face_off()
  for text in ["anyone on the grass is safe", newer] { scene.teach(["Ann", "Bob"], text) }
  scene.wait(1)
  expect scene.read("Ann") == explanation
}

test "a tag that passes one rule and is stopped by another names both, to both children" {
  var scene = face_off()
  for text in ["nobody can tag", "anyone running can tag", "anyone on the grass is safe"] {
    scene.teach(["Ann", "Bob"], text)
  }

  scene.wait(1)
  reasons = [
    `What prevails is rule 2, "anyone running can tag". It has more conditions (1 to 0), so it beats rule 1, "nobody can tag".`,
    `What prevails is rule 3, "anyone on the grass is safe", which you both know.`,
  ].join("\n  ")
  expect scene.read("Bob") == "You catch Ann, who is safe.\n  {reasons}"
  expect scene.read("Ann") == "Bob catches you, but you're safe.\n  {reasons}"
}

test "a rule that never came into it isn't named" {
  var scene = face_off()
  for text in ["nobody can tag", "anyone is safe"] { scene.teach(["Ann", "Bob"], text) }
  scene.wait(1)
  expect scene.read("Bob")
    == "You catch Ann, but you cannot tag.\n  What prevails is rule 1, \"nobody can tag\", which you both know."
}
