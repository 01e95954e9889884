textarea {
  height: 7rem;
  word-break: break-all;
  resize: none;
}

label {
  margin-bottom: 1rem;
}
