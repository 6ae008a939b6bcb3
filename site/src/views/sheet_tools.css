/* With a keyboard, an edit begins by typing. */
@media not (any-pointer: coarse) {
  .edit-cell { display: none; }
}
