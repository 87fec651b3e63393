// Plane geometry, in metres. x runs east and y runs north.

pub data Point { x: F64, y: F64 }

// An upright rectangle, including its edges.
pub data Bounds { west: F64, south: F64, east: F64, north: F64 }
