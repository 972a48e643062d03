// What the conference finds to discuss once the scripted days are over.

// A clause starts with its `useful` or its `ridiculous` words, and each rider can follow either.
pub data Topic { subject: Text, useful: Text, ridiculous: Text, good_rider: Text, bad_rider: Text }

fn topic(subject: Str, useful: Str, ridiculous: Str, good_rider: Str, bad_rider: Str) -> Topic {
  Topic { subject: "{subject} shall be", useful, ridiculous, good_rider, bad_rider }
}

pub const all: List<Topic> = [
  topic("Bridges", "kept in repair", "built lengthwise", "free of tolls", "at one end only"),
  topic("Bees", "protected", "individually licensed", "in every meadow", "if they apologize"),
  topic("Elections", "free and fair", "decided by height", "every four years", "in a locked shed"),
  topic("Libraries", "open to all", "sorted by smell", "in every village", "on leap days"),
  topic("Whales", "left in peace", "asked to keep left", "in all waters", "while on land"),
  topic("Spies", "sent home", "given name tags", "without delay", "by catapult"),
  topic("Drinking water", "kept clean", "replaced with gravy", "at no charge", "for dukes only"),
  topic("Old debts", "forgiven", "paid in turnips", "by the new year", "then doubled"),
  topic("Storm warnings", "shared", "given in mime", "day and night", "a week afterward"),
  topic("Stolen statues", "returned", "given little hats", "with an apology", "in small pieces"),
  topic("Glaciers", "preserved", "told to hurry up", "at shared expense", "in a warm place"),
  topic("Passports", "honored", "edible", "at every border", "if the photo is flattering"),
  topic("Minefields", "cleared", "let out for picnics", "within the year", "by guesswork"),
  topic("Nurses", "paid properly", "paid in compliments", "starting today", "in theory"),
  topic("Weekends", "guaranteed", "moved to Wednesday", "for all workers", "once a decade"),
  topic("Refugees", "given shelter", "given a pamphlet", "on arrival", "after a short quiz"),
  topic("Volcanoes", "monitored", "corked", "around the clock", "by the youngest intern"),
  topic("Bread", "kept affordable", "a state secret", "in lean years too", "crusts only"),
  topic("Borders", "settled peacefully", "drawn by a goat", "once and for all", "in chalk"),
  topic("The night sky", "kept dark", "painted beige", "over every park", "during the day"),
  topic("Budgets", "published", "written in limericks", "in full", "in invisible ink"),
  topic("Seeds", "stored for hard times", "counted aloud", "in every nation", "by pigeons"),
  topic("Judges", "independent", "chosen by raffle", "in every court", "unless it is raining"),
  topic("Ferries", "run on time", "made of sponge cake", "to every island", "in one direction"),
]

pub const titles: List<Text> = [
  "Any Other Business", "Matters Arising", "A Point of Order", "The Subcommittee",
  "One Last Thing", "The Working Lunch", "Further Remarks", "A Brief Recap", "The Appendix",
  "In Conclusion", "The Footnotes",
]
