// A look is everything about a pebble's appearance that isn't polish.
import json { Json }

pub table Factor | label: Str {
  shape          | "Shape"
  color          | "Color"
  light          | "Lighting"
}

pub table Shape | label: Str {
  smooth        | "Smooth"
  bumpy         | "Bumpy"
  faceted       | "Faceted"
  rippled       | "Rippled"
}

pub table Color | label: Str {
  cream         | "cream quartz"
  black         | "black basalt"
  speckled      | "speckled granite"
  red           | "red jasper"
  green         | "green malachite"
  blue          | "blue sodalite"
  honey         | "honey agate"
}

pub table Light | label: Str {
  noon          | "noon window"
  overcast      | "overcast sky"
  sunset        | "sunset window"
  skylight      | "skylight"
}

pub data Look { shape: Shape, color: Color, light: Light }

pub Shape is Json
pub Color is Json
pub Light is Json
pub Look is Json

pub fn Look.differs_in(self, other: Look, factor: Factor) -> Bool {
  match factor {
    :shape => @shape != other.shape
    :color => @color != other.color
    :light => @light != other.light
  }
}

// Returns this look with one factor taken from `other`.
pub fn Look.borrowing(self, factor: Factor, other: Look) -> Look {
  match factor {
    :shape => Look { ..self, shape: other.shape }
    :color => Look { ..self, color: other.color }
    :light => Look { ..self, light: other.light }
  }
}

pub fn Look.description(self) -> Text { "{@shape.label} {@color.label}, {@light.label}" }
