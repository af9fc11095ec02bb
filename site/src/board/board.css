svg {
  display: block;
  width: 100%;
  border-radius: 2.4%;
  box-shadow: 0 1.5rem 5rem -1rem #000;
  user-select: none;
  -webkit-user-select: none;
}
