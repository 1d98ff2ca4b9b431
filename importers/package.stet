// This file only keeps the folder's programs out of the package's own checks. They import the
// package as its users do, so slow/importers.sh copies each to a project that has added it.
stet 55
