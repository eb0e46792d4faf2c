test slider_label {
  2449, 2449 => "Picked off: 2,449 of 2,449 pieces"
  999, 1000  => "Picked off: 999 of 1,000 pieces"
  0, 1       => "Picked off: 0 of 1 piece"
}
