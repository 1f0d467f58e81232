// The five places at a table.

pub const seat_count = 5

pub type Seat = Int where 0 <= it < seat_count

pub const all_seats: List<Seat> = [0, 1, 2, 3, 4]
