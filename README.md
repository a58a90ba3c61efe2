# terrain

A Stet package that chooses edge and corner tiles for a painted map, and tells artists which neighborhoods their rules fail to cover.
