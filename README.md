# refile

Renames and regroups microscope pictures when a well's depth scale is revised.
