test space_needed {
  0      => Space { pieces: 1, spine_entries: 0 }
  32     => Space { pieces: 1, spine_entries: 0 }
  33     => Space { pieces: 2, spine_entries: 2 }
  64     => Space { pieces: 2, spine_entries: 2 }
  86_400 => Space { pieces: 2700, spine_entries: 2700 }
}

expect space_needed(1 << 56) == Space { pieces: 1 << 51, spine_entries: 1 << 51 }
expect "{space_needed(1)}" == "1 piece and 0 spine entries"
