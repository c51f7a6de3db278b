/* On a short phone, this leaves room for a refusal and the button together. */
@media (max-height: 42rem) {
  form { gap: 0.5rem; }
  form p { margin: 0; }
  footer { margin: 0; padding: 0; border: 0; }
}
