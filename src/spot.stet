// What a design does at one spot. The map, the line under it and sections all ask here.
import ./geometry { Point }
import ./overdredge { overdredge_between }
import ./pit { Level, Ruling, governing }
import ./project { Project }
import ./units { Depth }
import ./volumes { mud_to_dig }

pub data Spot {
  bed: Depth?,
  // The cut that governs here, and its level.
  ruling: Ruling?,
  // The level of the deepest limit.
  limit: Level?,
  is_protected: Bool,
  // The millimeters of required mud and of overdredge. Neither counts where the bed isn't known.
  mud: Int = 0,
  overdredge: Int = 0,
}

// It's inline because the map asks for every pixel.
pub inline fn Spot.at(project: Project, point: Point) -> Spot {
  var spot = Spot {
    bed: project.survey.bed_at(point),
    ruling: governing(project.layout.pits, point),
    limit: governing(project.layout.limits, point)?.level,
    is_protected: project.layout.protects(point),
  }

  bed = spot.bed else return spot
  least = project.design.least_thickness
  if spot.level() is some(level) { spot.mud = mud_to_dig(level, bed, least) }
  spot.overdredge = overdredge_between(spot.level(), spot.limit, bed, least)
  spot
}

pub fn Spot.level(self) -> Level? { @ruling?.level }

// The deepest that anything may be dug here.
pub fn Spot.lowest(self) -> Level? { @limit else @level() }

// Whether it's on the floor of the cut that governs.
pub fn Spot.is_floor(self) -> Bool { @level()?.distance == 0 }

// Whether a cut or a limit reaches it, and nobody has sounded it.
pub fn Spot.is_unsurveyed_in_cut(self) -> Bool { @bed is none and @lowest() is not none }
