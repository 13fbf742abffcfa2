// The apprentices' names and faces.
const names: List<Text> = [
  "Pip", "Odo", "Wat", "Hob", "Ned", "Giles", "Col", "Perkin", "Jory", "Lob", "Tam", "Hugh",
]

pub fn name_of(apprentice: Int) -> Text { names[apprentice % names.size] }

// Each one's cap is another color, and the feather in it is a little longer than the last one's.
pub view Portrait(apprentice: Int) {
  feather = 0.6 + 0.09 * F64(min(apprentice, 7))

  <svg class="portrait" viewBox="0 0 40 40" aria-hidden="true">
    <path
      d="M0 0C1 -7 6 -11 12 -11C11 -5 7 -1 0 0"
      transform="translate(23 13) scale({feather})"
      fill="#d9b45f"
    />
    <circle cx="20" cy="24" r="11" fill="#f0c9a0"/>
    <path d="M7 21C6 7 32 5 33 19C25 16 15 17 7 21" fill="hsl({10 + apprentice * 47} 50% 40%)"/>
    <circle cx="16" cy="24" r="1.4" fill="#23283f"/>
    <circle cx="24.5" cy="23.5" r="1.4" fill="#23283f"/>
    <path d="M15.5 28C17 33 24 33 25.5 27.5Z" fill="#8a3222"/>
  </svg>
}
