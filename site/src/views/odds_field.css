input {
  width: 2.3rem;
  height: 1.6rem;
  min-height: 0;
  padding: 0;
  text-align: center;
}
