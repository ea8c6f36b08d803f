# Harbor Bakery staff handbook

New here? Start with section 1, and then read [3.1 Hygiene](#31-hygiene).

## 1. Working hours

### 1.1 Shifts

A **shift** is eight hours of work with a break. The **rota** is the list of
who works when. For what a shift pays, see section 2.1.

### 1.2 Swapping

You may swap a shift if you write it on the rota. If you're ill, see
section 4.2 instead.

## 2. Pay

### 2.1 Rates

Each shift is paid by the hour. **Overtime** means any time past its end, and
is paid at 1.5 times the usual rate.

### 2.2 Payday

We pay on the last Friday of the month, with any overtime (see 2.1).

## 3. Safety

### 3.1 Hygiene

Wash your hands, as section 2 of the Food Safety Act requires.

#### Checklist

1. Tie back your hair.
2. Put on a clean apron.

### 3.2 Ovens

Never lift more than 4.1 kg with one hand. Report burns as in §4.2.

## 4. Leave

### 4.1 Holidays

Ask before the rota is made. Sections 2.1 and 2.2 apply to holiday pay.

### 4.2 Sickness

Call before your shift. Sections 3.1 to 3.2 still apply when you come back.

## Contacts

Ask the manager about anything in chapter 2.
