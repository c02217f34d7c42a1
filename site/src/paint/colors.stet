import ../rules/grove { Species }

// `foliage` goes from the shade to the light.
pub data Colors { bark: Str, young_bark: Str, foliage: [Str; 3] }

pub fn of(species: Species) -> Colors {
  match species {
    :tamarind => Colors {
      bark: "#59392a",
      young_bark: "#84552f",
      foliage: ["#1f5a3c", "#33804a", "#6fae4f"],
    }
    :fig => Colors {
      bark: "#4f4a49",
      young_bark: "#766a5b",
      foliage: ["#14504d", "#1f7567", "#4ba47e"],
    }
    :jacaranda => Colors {
      bark: "#4a3542",
      young_bark: "#76525c",
      foliage: ["#4a3f86", "#7160b8", "#a891e0"],
    }
    :flame => Colors {
      bark: "#63372c",
      young_bark: "#955339",
      foliage: ["#93332b", "#cf5030", "#f58a3f"],
    }
  }
}
