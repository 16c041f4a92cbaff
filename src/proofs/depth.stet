// Why a padded number stands for just one depth.
part of depth

proof fn padding_comes_off(number: [u8], depth: Depth) {
  require spells(number, depth)

  spec zeros = number.skip(0, "0")
  claim zeros < number.size
  claim number[if number[zeros].is_digit() { zeros } else { max(zeros - 1, 0) }..]
    == fixed_point_text(depth, 3)

  spec padding = number.size - fixed_point_text(depth, 3).size
  prove if depth < 1000 {
    number[padding] == '0' and number[padding + 1] == '.'
  } else {
    '1' <= number[padding] <= '9'
  }

  prove zeros == if depth < 1000 { padding + 1 } else { padding }
}

pub proof fn a_number_spells_one_depth(number: [u8], a: Depth, b: Depth) {
  require spells(number, a), spells(number, b)
  claim a == b
}
