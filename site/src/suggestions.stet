// Details that many clubs keep, which a secretary can add with one press.
import ../../share/questions { Question }

pub const suggestions: List<Question> = [
  Question {
    label: "Emergency contact",
    hint: "Their name, how you know them, and a number that they'll answer.",
    shelf_life: 6,
  },
  Question { label: "Mobile number", format: :phone, shelf_life: 12 },
  Question { label: "Home address", format: :paragraph, shelf_life: 36 },
  Question {
    label: "Medical conditions",
    hint: "Anything that a first aider should know, including allergies and medicines.",
    format: :paragraph,
    shelf_life: 6,
    allows_nothing: true,
  },
  Question { label: "Dietary needs", shelf_life: 24, allows_nothing: true },
  Question {
    label: "Photo consent",
    hint: "Where may the club use photos that you're in?",
    format: :choice("Anywhere\nOnly within the club\nNowhere"),
    shelf_life: 12,
  },
]
