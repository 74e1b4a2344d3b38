// What all the drawings share.

// Everything inside gets the same ink outline, and a path with no fill is just a line.
pub view Inked(children: view(), ...g) {
  <g
    fill="none"
    stroke="#2b2433"
    stroke-width="2.4"
    stroke-linejoin="round"
    stroke-linecap="round"
    ...
  >
    children()
  </g>
}

// A thick line with an outline, for a strap, a handle or an arm.
pub view Cord(color: Literal, width: Int, path: Str) {
  <path stroke-width={width + 4} d={path}/>
  <path stroke={color} stroke-width={width} d={path}/>
}

pub view Twine(path: Str) {
  <path stroke-width="5.4" d={path}/>
  <path stroke="#f6dfa9" stroke-width="2.6" d={path}/>
}
