// A morning's comments on one article. Someone keeps pasting a paragraph about the library, while
// other readers quote it, thank the paper, or say something of their own.

import flood { Detector, Settings }

const pasted = """
  The plan to close the Mill Street library is a disgrace. Hundreds of families rely on it every
  week, and the savings would not even pay for the consultants who recommended it. Write to your
  councillor before Thursday's vote.
  """

const comments: List<Text> = [
  pasted.replace("disgrace", "scandal"),
  "Great article, thanks!",
  pasted,
  "“{pasted}” I checked, and the consultants cost a tenth of that. Please read the report before you post.",
  "Great article, thanks!",
  pasted.upper_ascii(),
  "Great article, thanks!",
  "I learned to read in that building, and I would gladly pay a little more tax to keep it open.",
  pasted.replace("Hundreds", "Thousands"),
  "{pasted.replace("library", "l i b r a r y")} Share!!!",
]

fn main() {
  var detector = Detector<Int>.new(Settings { window: 30m, min_flood_size: 3 })

  // A real site would pass Clock.now() as each comment arrives.
  var now = Moment.epoch()
  for id, text in comments {
    now += 1m
    match detector.add(id, text, now) {
      :starts_flood(size) => Console.print("Comment {id} starts a flood of {size}.")
      :joins_flood(size) => Console.print("Comment {id} brings it to {size}.")
      :too_short | :no_flood | :blocked(_) | :allowed(_) => {}
    }
  }

  for found in detector.floods(now) {
    Console.print("\nFor review: comments {found.ids}, which are like comment {found.example.id}:")
    Console.print(found.example.excerpt)
  }

  Console.print("\nHalf an hour later, there are {detector.floods(now + 30m).size} floods.")
}
