// What a novel goes by, in the catalog or in a deal.
import json { Json }

pub data Naming { title: Text, korean_title: Text, author: Text }

// Everyone may see all of it.
pub Naming is Json
