// Steers a vehicle along a route of waypoints, by aiming at a point further along it.

pub module

import ./src/geometry
import ./src/route

pub type Point = geometry.Point
pub type BadRoute = route.BadRoute

pub fn point(x: F64, y: F64) -> Point { geometry.point(x, y) }
