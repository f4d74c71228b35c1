// A seated person, as she would see them. A unit is a centimeter, and 0 is the level of their eyes.
import ../seating { Role }

// How much of a face there is to read.
pub type Aspect = lit | silhouette | back

pub view Figure(number: Int, role: Role, aspect: Aspect, ...g) {
  <g
    class="figure"
    data-role={role.name}
    data-aspect={aspect.name}
    data-looks={number * 3 % 5}
    data-chair={number}
    ...
  >
    <rect class="skin" x="-4" y="8" width="8" height="12"/>
    <path class="shirt" d="M-20 52V30Q-20 17-7 16Q0 22 7 16Q20 17 20 30V52Z"/>
    <ellipse class="hair" cy="-2.5" rx="11.5" ry="13"/>
    if aspect != :back {
      <path class="skin" d="M-9.5-4Q-2-5 3-9Q6-5 9.5-4Q10 13 0 13.5Q-10 13-9.5-4Z"/>
    }
    if aspect == :lit {
      <path class="features" d="M-4 0v1M4 0v1M-3.5 6.5Q0 9.5 3.5 6.5"/>
    }
    if role == :interpreter {
      <path class="arms" d="M-17 44-14 26M17 44 14 22"/>
      <ellipse class="skin" cx="-14" cy="22" rx="4.5" ry="6"/>
      <ellipse class="skin" cx="14" cy="18" rx="4.5" ry="6"/>
    }
    <text y="42">"{number}"</text>
  </g>
}

// The chair and the legs, which a table may hide.
pub view Legs(...g) {
  <g ...>
    <path class="chair" d="M-23 80V36q0-6 6-6h34q6 0 6 6v44h-2v34h-3V80h-36v34h-3V80z"/>
    <path
      class="trousers"
      d="M-20 50h40v14q3 8-3 16l-2 38h-10l-2-40h-6l-2 40h-10l-2-38q-6-8-3-16z"
    />
    <path class="shoes" d="M-17 122q0-7 7-7t7 7zM3 122q0-7 7-7t7 7z"/>
  </g>
}
