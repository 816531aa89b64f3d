// The twenty films that are due back, in the order that they're posted.

pub data Film { title: Text, color: Literal }

const titles: List<Text> = [
  "Laser Dentist",
  "Moth Cop",
  "Prom Shark",
  "Dial M for Modem",
  "The Damp",
  "Karate Nan",
  "Moth Cop II",
  "Love in Aisle 9",
  "Turbo Vicar",
  "Night Fax",
  "Dad on Mars",
  "Jazzercise 3",
  "Swamp Lawyer",
  "The Last Waffle",
  "Robo-Heron",
  "Tax Ninja",
  "Slow Avalanche",
  "Ghost Plumber",
  "Moth Cop Forever",
  "Be Kind",
]

const colors: List<Literal> = [
  "#e8493f", "#f2b632", "#2fb3a6", "#ef6fb0", "#5b7cf0", "#f07f2e", "#9b6be0",
]

pub fn film(number: Int) -> Film {
  Film { title: titles[number], color: colors[number % colors.size] }
}
