# handover

An HTTP file store that works out which documents move, stay or are copied when a subsidiary leaves
its group, and then carries out a verified handover.
