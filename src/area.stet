// A rectangle of a chunk's cells.

// A column or a row of a chunk.
pub type Offset = Int where 0 <= it < 64

// It has the columns west..east of the rows north..south.
pub data Area { west: Offset, north: Offset, east: Offset, south: Offset }
  where west < east, north < south
