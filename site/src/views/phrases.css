p {
  margin: 0;
}

form {
  display: flex;
  flex: 1;
  flex-flow: row wrap;
  gap: 0.4rem;
  min-width: 0;
  padding-block: 0.25rem;
}

form input {
  flex: 1;
  width: 0;
}

form p {
  display: flex;
  flex-wrap: wrap;
  align-items: center;
  gap: 2px;
  width: 100%;
  min-height: 1.5rem;
  font-size: 0.8rem;
  overflow-wrap: anywhere;
}

.preview i:last-of-type {
  margin-right: 0.3rem;
}

.preview i {
  min-width: 1.6rem;
  padding: 0.1rem 0.3rem;
  border-radius: 4px;
  background: var(--gold);
  color: #34090f;
  font-style: normal;
  text-align: center;
}

ul {
  margin: 0;
  padding: 0;
  outline: none;
}

li {
  display: flex;
  align-items: center;
  margin: 0;
  padding-block: 0.25rem;
  border-top: 1px solid var(--border);
}

label {
  display: flex;
  flex: 1;
  align-items: center;
  gap: 0.6rem;
  min-width: 0;
  font-weight: 400;
}

label input {
  flex: none;
  margin: 0;
}

label b {
  flex: none;
  width: 1.4rem;
  color: var(--primary-text);
  font: 700 1.15rem var(--font-heading);
  text-align: center;
}
