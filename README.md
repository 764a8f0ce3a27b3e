# Locked Script Revision Pages

An HTTP service that merges edits to a shooting script while its scene and page numbers stay fixed,
and issues only the replacement pages that each reader needs.
