# sightlines
A library for a C++ dungeon game that works out what each character can see.
